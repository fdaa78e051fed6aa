// Laws about just a few cells, each of which has ten seconds for its answer.
import ./editor { open }

fn ask(keys: Str, answer: Str) {
  var editor = open()
  editor.press(keys, answer)
  _ = editor.leave("qn")
}

fn main() {
  finished = "Finished. The table is full, and meets every goal."
  ask("+++++a0(x*0) = x\rf", finished)
  ask("++++a0(x*0) = x\rf", finished)
  ask("+++++a0(xx) = x\rf", finished)
  ask("+++++a(xx)*0 = x\rf", finished)
  ask(
    "+++++a0(x*0) = x\rax*1 = xx\rm",
    "No table of up to 8 elements has your entries and meets every goal. "
      + "A law names the element 1, so no table without it was tried.",
  )

  pairing = "a(xx)(xx) = x\raxx != x\r"
  ask("++{pairing}f", "No table of 5 elements has your entries and meets every goal.")
  ask("++++{pairing}f", "No table of 7 elements has your entries and meets every goal.")
  ask(
    "++{pairing}{"\x1b[B\x1b[C".repeat(4)}0m",
    "The smallest table that has your entries and meets every goal has 6 elements. "
      + "Your entries name the element 4, so no table without it was tried.",
  )
}
