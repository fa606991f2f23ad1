
1286126034 12253 17 2 4121
