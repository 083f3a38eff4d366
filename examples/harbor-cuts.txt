# Timecodes at 25 frames a second
00:00:05:20
00:00:10:24
00:00:16:09
00:00:20:11
00:00:27:08
00:00:31:08
00:00:33:06
00:00:36:09
