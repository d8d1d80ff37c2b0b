
3606164966 104974 12 2 3355
