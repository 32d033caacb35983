test "the longest overlap counts" {
  expect overlap("PLANT", "ANTHEM") == 3
  expect overlap("BANANA", "ANALOG") == 3
  expect overlap("PLANT", "TREE") == 1
  expect overlap("PLANT", "LANE") == 0
}

test "a word may overlap all of the previous one, but always adds a letter" {
  expect overlap("ANT", "ANTHEM") == 3
  expect overlap("STONE", "ONE") == 0
  expect overlap("BANANA", "NANA") == 2
  expect overlap(each("", "ANT"), each("", "T")) == 0
}

test "only the new letters have to be in the hand" {
  expect flaw("ANTHEM", ["PLANT"], 10, "HEM") is none
  expect flaw("ANTHEM", [], 10, "HEM")?.message() == "You're short of ants: A, N, T."
  expect flaw("TREE", ["PLANT"], 10, "RET")?.message() == "You're short of ants: E."
}

test "a word overlaps the last one on the bridge, and isn't there already" {
  expect flaw("ANTS", ["PLANT", "TREE"], 10, "ANTS") == :no_overlap("TREE")
  expect flaw("ONION", ["ONION", "ONTO"], 10, "NION") == :repeated
}

test "the first word is shorter than the gap" {
  expect flaw("BLACKSMITH", [], 10, "BLACKSMITH") == :spans_alone
  expect flaw("BLACKSMITH", [], 11, "BLACKSMITH") is none
  expect flaw("BLACKSMITH", ["CAB"], 10, "LACKSMITH") is none
}

test "a word is 2 to 20 plain letters" {
  expect tidy(" Plant ") == "PLANT"
  odd = each("ICE CREAM", "CAFÉ", "R2D2")
  expect flaw(odd, [], 40, odd) == :not_letters
  size = each(0, 1, 2, 20, 21)
  expect (flaw("A".repeat(size), [], 40, "A".repeat(21)) is none) == (size is 2 | 20)
}
