[log of 0 lines: 0 shown, 0 folded, 0 omitted]
