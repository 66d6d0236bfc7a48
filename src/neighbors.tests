import ./helpers { drawn }

test "all the atoms that fit a commoner description are named, and each side is sorted" {
  expect where_to_look(drawn("Cl-C-C-C-Br"), drawn("C-C-C-C")) == """
    more in the drawing: Br joined to C, at 1:10
    more in the drawing: C joined to Br C H H, at 1:8
    more in the drawing: C joined to C Cl H H, at 1:4
    more in the drawing: Cl joined to C, at 1:1
    more in the job: C joined to C C H H, at 1:3 1:5
    more in the job: C joined to C H H H, at 1:1 1:7

    """
}

test "places are in order, though labels are read before corners" {
  expect where_to_look(drawn("/\\/\\/\\/\\/\\/Me"), drawn("C")).lines()[1]
    == "more in the drawing: C joined to C H H H, at 1:1 1:12"
}

test "atoms that share a place are each counted, but the place is given once" {
  expect where_to_look(drawn("tBu-H"), drawn("C-C")) == """
    more in the drawing: C joined to C C C H, at 1:1
    more in the drawing: C joined to C H H H, at 1:1

    """
}

test "a neighbor counts once, whatever its bond, and hydrogens aren't described" {
  expect where_to_look(drawn("O=C=O"), drawn("H-H")) == """
    more in the drawing: C joined to O O, at 1:3
    more in the drawing: O joined to C, at 1:1 1:5

    """
}

test "molecules can differ though no description is commoner" {
  expect where_to_look(drawn("C-C-C-O-C-C-C"), drawn("C-C-O-C-C-C-C")) == ""
}
