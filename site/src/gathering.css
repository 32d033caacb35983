.invitation-code { margin: 0; font-size: 1.6rem; font-weight: 700; letter-spacing: .08em; user-select: all }
input[type=range] { width: 100% }
