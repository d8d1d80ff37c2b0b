
1572086441 4873 12 2 3355
