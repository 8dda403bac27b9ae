// The night of the device's date, which the "Tonight" button opens. It needn't be the one on
// screen.
import ./device
import ./game
import ./plans
import ./saving

// There's none before 2027.
pub live plan = plans.dated(device.today)

// Whether the player has yet to wake from it.
pub live is_waiting = @plan is some(plan) and saving.diary().entry(plan.number).stars == 0

pub fn open() {
  _ = device.look()
  game.resume(@plan else return)
}
