test remarks {
  :first_clue, []                      => [:question(:first_clue)]
  :first_clue, [:second_clue]          => [:question(:first_clue), :theory]
  :first_clue, [:secret]               => [:recognition(:first_clue)]
  :second_clue, [:first_clue, :secret] => [:recognition(:second_clue)]
  :secret, []                          => [:omen]
  :secret, [:second_clue]              => [:answer(:second_clue)]
  :secret, [:second_clue, :first_clue] => [:retraction, :answer(:second_clue), :answer(:first_clue)]
}
