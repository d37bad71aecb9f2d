.best { margin: 0; color: #f0b95a }
