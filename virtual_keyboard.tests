const letter: KeyCode = 30
const shift: KeyCode = 42

fn VirtualKeyboard.take_motions(edit self) -> List<keys.Motion> {
  @take_events().map(event => event.motion)
}

test "a modifier that's held twice stays down until both let go" {
  var keyboard = VirtualKeyboard.new()
  keyboard.press(shift)
  keyboard.press(shift)
  keyboard.release(shift)
  expect keyboard.take_motions() == [:press]
  keyboard.release(shift)
  expect keyboard.take_motions() == [:release]
}

test "a letter that's held twice is typed twice" {
  var keyboard = VirtualKeyboard.new()
  keyboard.press(letter)
  keyboard.press(letter)
  keyboard.release(letter)
  expect keyboard.take_motions() == [:press, :release, :press]
  keyboard.release(letter)
  expect keyboard.take_motions() == [:release]
}
