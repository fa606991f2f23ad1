.warning { flex-wrap: nowrap; padding-block: 0.3rem }
.warning p { min-width: 0; overflow-wrap: anywhere }
.warning button { flex: none }
.warning + .warning { margin-top: -0.7rem }
