// Types into the built program, and checks what it draws. Each answer has ten seconds to come.
import io
import ./editor { open }

fn main() {
  var editor = open()
  editor.press("", "0 │ . . .")

  // The last of these laws can't be broken, which it has to say before the wait is over.
  editor.press(
    "+++++axy=yx\ra(xy)z=x(yz)\t\ra(xy)(zw)=(xz)(yw)\t\rax(yx)=(xy)x\t\rf",
    "No table of 8 elements",
  )
  editor.press("uuuu", "Press a to add a law")

  // By cancellation: a loop that isn't a group, and then groups that aren't commutative.
  editor.press(
    "aif xy=xz then y=z\raif yx=zx then y=z\ra0x=x\rax*0=x\ra(xy)z=x(yz)\t\rf",
    "Finished.",
  )
  editor.press("uuuua(xy)z=x(yz)\raxy=yx\t\r-f", "No table of 7 elements")
  editor.press("uf", "Finished.")

  // The smallest such group has six, and the undo gives back the one of eight.
  editor.press("m", "every goal has 6 elements.")
  editor.press("u", "7 │")

  // This goes through every size, since a finite semigroup has an idempotent.
  editor.press("uuuuua(xy)z=x(yz)\raxx!=x\rm", "No table of up to 8 elements")
  editor.press("uu", "Press a to add a law")

  // The largest table: a group of eight elements that isn't commutative.
  editor.press("a(xy)z=x(yz)\ra0x=x\ra(xx)(xx)=0\raxy=yx\t\rf", "Finished.")

  // This has 262,144 substitutions.
  editor.press("a((ab)c)((df)g) = a(b(c(d(fg))))\r", "(d·f)·g)")
  editor.press("", "Finished.")

  // This uses every letter, so its check will never end, but keys still have to work.
  long = "((ab)(cd))((fg)(hi)) * ((jk)(lm))((no)(pq))"
  longer = "({long})(((rs)(tu))((vw)(xy)) * z)"
  editor.press("a{longer} = {longer}\t\t\r", "checking…")
  editor.press("u", "Finished.")
  _ = editor.leave("qy")
  if not io.read_text("table.tex").contains(`$x \cdot y = y \cdot x$ fails`) {
    panic("it wasn't saved")
  }
}
