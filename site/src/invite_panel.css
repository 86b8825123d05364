.code { font: 600 1.9rem/1.2 ui-monospace, monospace; letter-spacing: .08em; user-select: all }
