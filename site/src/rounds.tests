expect [0, 1, 2, 3, 41].map(of_question) == [0, 0, 1, 1, 20]
expect [0, 5, 12, 42].map(count) == [0, 3, 6, 21]
expect [0, 1, 20].map(opening) == [0, 2, 40]
expect [0, 1, 2, 3].map(is_opening) == [true, false, true, false]
expect group([1, 2, 3, 4, 5]) == [[1, 2], [3, 4], [5]]
