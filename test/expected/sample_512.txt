[log of 148005 lines: 7 shown, 9996 folded, 138002 omitted]
[... 80002 lines omitted]
80003! error 28: 11:06:41 ERROR 28 no space left for journal.2
[... 18001 lines omitted]
98005: 13:36:42 reconnecting, attempt 1
98006! error 111: 13:36:43 ERROR 111 connection refused
[... 9996 lines folded in a cycle of 2, with 4998 errors]
108003: 15:00:01 reconnecting, attempt 5000
108004! error 111: 15:00:02 ERROR 111 connection refused
108005: 15:00:02 connected
[... 39999 lines omitted]
148005: 20:33:22 200 in 2 ms
