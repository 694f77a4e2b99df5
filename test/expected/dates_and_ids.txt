[log of 5 lines: 5 shown, 0 folded, 0 omitted]
1! error 0: ERROR 2027-01-08 10:15:03 net failed
2! error 0: ERROR: no space
3! error 28: ERROR 10:15:03 ERROR 28: no space
4: req=7fa3 ERRORS=0 NO_ERROR
5 @7! error 31: req=7, ERROR 0x1f.
