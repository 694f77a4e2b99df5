[log of 2 lines: 2 shown, 0 folded, 0 omitted]
1 @40: pid=40 id=7 accepted
2! error 0: status NO_ERROR 0
