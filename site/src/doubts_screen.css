.two-lines { --wording-size: 1rem }
