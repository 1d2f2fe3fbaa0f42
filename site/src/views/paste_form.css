.paste { width: 40rem }
textarea { min-height: 10rem; max-height: 45vh; font-family: ui-monospace, monospace; font-size: .85rem }
