.bans { --gap: 0.35rem }
