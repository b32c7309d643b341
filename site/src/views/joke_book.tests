const joke = Joke { circle: [:ada, :dev, :wen], occasion: :visit, born: 20, last_told: 20 }

expect needs(joke, []) == "Any 2 of Ada, Dev and Wen"
expect needs(joke, [:ada, :wen]) == "Dev"
expect needs(joke, [:ada, :dev, :wen]) == "Only you know it now"
