expect spread_of([900, 3, 1, 2, -900]) == 2 and spread_of([7]) == 0 and spread_of([]) == 0
