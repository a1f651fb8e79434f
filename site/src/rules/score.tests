expect [0, 1, 2, 3, 4].map(returned => Score { baskets: 4, returned }.stars()) == [0, 0, 1, 1, 3]
expect Score { baskets: 3, returned: 1 }.stars() == 0
expect Score { baskets: 3, returned: 3, late: 1 }.stars() == 2
