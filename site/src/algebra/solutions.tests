fn bounded(relation: Relation, top: Int, bottom: Int = 1) -> Solutions {
  :bounded(Bound { relation, value: whole(top).over(whole(bottom)) })
}

expect solve(whole(2), :less, whole(7)) == bounded(:less, 7, bottom: 2)
expect solve(whole(-2), :less, whole(6)) == bounded(:greater, -3)
expect solve(whole(-2), :at_least, whole(0)) == bounded(:at_most, 0)
expect solve(whole(-2), :equal, whole(6)) == bounded(:equal, -3)
expect solve(whole(0), :equal, whole(5)) == :no_solution
expect solve(whole(0), :less, whole(0)) == :no_solution
expect solve(whole(0), :at_most, whole(0)) == :every_number

expect counterexample(bounded(:less, 3), bounded(:less, 6, bottom: 2)) is none
expect counterexample(bounded(:less, 3), bounded(:at_most, 3)) == whole(3)
expect counterexample(bounded(:less, 3), bounded(:greater, 3)) == whole(2)
expect counterexample(bounded(:equal, 3), bounded(:at_least, 3)) == whole(4)
expect counterexample(bounded(:less, 1), bounded(:at_most, 0)) == whole(1).over(whole(2))
expect counterexample(:no_solution, :every_number) == whole(0)
