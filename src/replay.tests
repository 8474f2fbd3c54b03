// What a terminal of 80 by 24 shows once the program has sent it some output.
import extra/tui { Frame, Pane }

pub fn screen_after(output: [u8]) -> Frame {
  var pane = Pane.new(80, 24, 0)
  _ = pane.push(output)
  pane.frame(0)
}
