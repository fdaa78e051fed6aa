// Types into the built program, PROGRAM, on a terminal of its own, and checks what it draws.
import exec
import io
import net
import settings
import tasks
import extra/tui

// Plays the program's output on `screen`, which is a terminal emulator, until that shows `text`.
fn wait_for(terminal: net.Conn, edit screen: tui.Pane, text: Str) {
  while not screen.frame(0).text().contains(text) {
    output = tasks.limit_waits(10s, () => terminal.next()) catch _ { none }
    _ = screen.push(output else panic("it didn't show {text}, but {screen.frame(0).text()}"))
  }
}

fn main() {
  program = settings.program("PROGRAM") else panic("PROGRAM isn't set")
  options = exec.Start {
    input: :terminal,
    output: :terminal,
    rows: 24,
    columns: 80,
    input_permit: exec.any_input(),
  }

  :started(child) = exec.start("{program} table.tex", options) else panic("it didn't start")
  terminal = Exec.stream(child, :input) else panic("it has no terminal")
  var screen = tui.Pane.new(80, 24, 0)
  wait_for(terminal, edit screen, "0 │ .  .  .")

  // The last of these laws can't be broken, which it has to say before the wait is over.
  terminal.add("+++++axy=yx\ra(xy)z=x(yz)\t\ra(xy)(zw)=(xz)(yw)\t\rax(yx)=(xy)x\t\rf".bytes)
  tasks.limit_waits(10s, () => wait_for(terminal, edit screen, "No table of 8 elements"))
  terminal.add("uuuu".bytes)

  // By cancellation: a loop that isn't a group, and then groups that aren't commutative.
  terminal.add("aif xy=xz then y=z\raif yx=zx then y=z\ra0x=x\rax*0=x\ra(xy)z=x(yz)\t\rf".bytes)
  tasks.limit_waits(10s, () => wait_for(terminal, edit screen, "Finished."))
  terminal.add("uuuua(xy)z=x(yz)\raxy=yx\t\r-f".bytes)
  tasks.limit_waits(10s, () => wait_for(terminal, edit screen, "No table of 7 elements"))
  terminal.add("uf".bytes)
  tasks.limit_waits(10s, () => wait_for(terminal, edit screen, "Finished."))

  // The smallest such group has six, and the undo gives back the one of eight.
  terminal.add("m".bytes)
  tasks.limit_waits(10s, () => wait_for(terminal, edit screen, "every goal has 6 elements."))
  terminal.add("u".bytes)
  wait_for(terminal, edit screen, "7 │")

  // This goes through every size, since a finite semigroup has an idempotent.
  terminal.add("uuuuua(xy)z=x(yz)\raxx!=x\rm".bytes)
  tasks.limit_waits(10s, () => wait_for(terminal, edit screen, "No table of up to 8 elements"))
  terminal.add("uu".bytes)
  wait_for(terminal, edit screen, "Press a to add a law")

  // The largest table: a group of eight elements that isn't commutative.
  terminal.add("a(xy)z=x(yz)\ra0x=x\ra(xx)(xx)=0\raxy=yx\t\rf".bytes)
  wait_for(terminal, edit screen, "Finished.")

  // This has 262,144 substitutions.
  terminal.add("a((ab)c)((df)g) = a(b(c(d(fg))))\r".bytes)
  wait_for(terminal, edit screen, "(d·f)·g)")
  wait_for(terminal, edit screen, "Finished.")

  // This uses every letter, so its check will never end, but keys still have to work.
  long = "((ab)(cd))((fg)(hi)) * ((jk)(lm))((no)(pq))"
  longer = "({long})(((rs)(tu))((vw)(xy)) * z)"
  terminal.add("a{longer} = {longer}\t\t\r".bytes)
  wait_for(terminal, edit screen, "checking…")
  terminal.add("u".bytes)
  wait_for(terminal, edit screen, "Finished.")
  terminal.add("qy".bytes)

  // Read to the end, since it can't end while the terminal's buffer is full.
  while tasks.limit_waits(10s, () => terminal.next()) is not none {}
  if not exec.wait_for_end(child) is :exited(0) { panic("it didn't end cleanly") }
  if not io.read_text("table.tex").contains(`$x \cdot y = y \cdot x$ fails`) {
    panic("it wasn't saved")
  }
}
