<!doctype html>
<html lang="en">
<head>
  <meta charset="utf-8">
  <meta name="viewport" content="width=device-width, initial-scale=1">
  <title>Dreams Within Dreams</title>
  <meta name="description" content="A word game. Borrow a missing letter by falling asleep inside your unfinished word.">
  <meta name="theme-color" content="#100e26">
  <link rel="icon" href="/icon.svg">
  %SCRIPTS%
  %STYLES%
</head>
<body></body>
</html>
