
93392157 3651 7 2 3355
