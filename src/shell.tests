import shlex

test file_argument {
  "../Toys/no_2-b.robot" => "../Toys/no_2-b.robot"
  "my toy"               => "'my toy'"
  "a=b"                  => "'a=b'"
  "é"                    => "'é'"
  "Bo's"                 => `'Bo'\''s'`
  "-x"                   => "./-x"
  "-x y"                 => "'./-x y'"
}

test "a shell reads any name back as one word" (rest: Text) {
  name = "a{rest}'{rest}"
  expect shlex.split(file_argument(name)) == [name]
}
