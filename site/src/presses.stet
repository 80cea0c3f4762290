// The first half of a double click can change the screen, and the second then lands on a button
// that the player hasn't seen. Any button that would cost them something checks for that.
pub fn is_first_press(event: PointerEvent) -> Bool { event.click_count <= 1 }
