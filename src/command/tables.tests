// The tables of shares and gaps.
import server/scenarios
import ../main { footstep, prints, saved }
import ../samples { file_of, gravel, wood }

with scenarios

test "reports shares and gaps, with alike clips as one sound" {
  run = footstep(each("--gaps 3", "--gaps 3 -"), gravel)
  expect prints(run, "scuff_1 1 15.63% 5/32")
  expect prints(run, "scuff_1 = scuff_2 2 3.20 no limit 70.00%")
  expect run == saved("gravel")
}

test "--exact prints fractions, and the gaps stop at the longest" {
  expected = """
      gap  plays  this or less
        1    1/9           1/9  ######
        2    2/9           1/3  ############
        3    1/3           2/3  #################
        4    2/9           8/9  ############
        5    1/9             1  ######

    """
  arguments = each("wood --exact", "wood --exact --gaps 1000000000")
  expect footstep(arguments, files: [("wood", file_of("{wood}; rule bag"))]).stdout
    .ends_with(expected)
}

test "a chance of one in a billion isn't shown as 0% anywhere" {
  run = footstep("", "pool p; clip a weight 1000000000; clip b; rule weighted; target 0% within 1")
  expect prints(run, "b 1 <0.01% 1/1000000001") and prints(run, "b 1 1000000001.00 no limit <0.01%")
  expect prints(run, "over 8 <0.01%") and prints(run, "Missed: >99.99% do.")
}

test "a gap of one in a billion still gets a mark on its bar" {
  run = footstep(
    "--gaps 2",
    "pool rare; clip step weight 1000000000; clip creak; rule weighted ban 0",
  )
  expect prints(run, "2 <0.01% >99.99% #")
  expect run == saved("one_in_a_billion")
}
