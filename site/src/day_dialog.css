.day { width: 100% }
.ruled-out { margin: 0 }
