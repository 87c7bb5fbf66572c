const curve: List<F32> = [1.0, 2.0, 6.0]

expect window(curve, -5, 2) == [1.0, 2.0]
expect window(curve, 2, 9) == [6.0]
expect window(curve, 3, 9).is_empty()

expect mean(curve) == 3.0
expect mean([]) == 0.0

expect likeness([3.0, -4.0], [6.0, -8.0]) == 1.0
expect likeness([3.0, -4.0], [4.0, 3.0]) == 0.0
expect likeness([3.0, -4.0], [0.0, 0.0]) == 0.0

expect best_of([1.0, 5.0, 5.0, 2.0]) == 1

expect [1.0, 3.0, 5.0].map(value => ramp(F32(value), 2.0, 4.0)) == [0.0, 0.5, 1.0]
expect ramp(2.5, 4.0, 2.0) == 0.75
