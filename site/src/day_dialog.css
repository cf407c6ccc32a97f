.day { width: 100% }
