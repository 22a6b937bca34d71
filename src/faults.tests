import ./explain { Usual }

fn name_from(usual: Str, rare: Str) -> Name {
  usuals = [Usual.new(0, usual, 100)]
  Name.of(rare, explain.nearest(rare, usuals, []))
}

fn words_from(usual: Str, rare: Str) -> Text { name_from(usual, rare).words() }

test words_from {
  "-__9.99_aRN", "__-9.99_aRN"       => "a minus sign moved"
  "__-9.99_aRN", "-__9.99_aRN"       => "a minus sign moved"
  "-__9.99_aRN", "-__9.9_aRN"        => "a digit is missing"
  "-__9.99_aRN", "-__9.99"           => "`_aRN` is missing"
  "-__9.99_aRN", "-__9.99_aaRN"      => "a small letter is extra"
  "-__9.99_aRN", "-_99._9_aRN"       => "a blank changed places with a digit"
  "-__9.99_aRN", "-__9?99_aN"        => "a point became `?` and a CR is missing"
  "-__9.99_aRN", "-__9.-__9.99_aRN"  => "a line never ended"
  "-__9.99_aRN", "AARN"              => "unexplained"
  "-__9.99_aRN", "ACRN"              => "stray bytes"
  "-__9.99_aRN", "__-9.99_XRN"       => "stray bytes"
  "-__9.9_XXaN", "-__9.9_XXaCN"      => "stray bytes"
  "-__9.9_XXaN", "XN"                => "stray bytes"
  "-__9.9_XXaN", "-__9.9_CXaN"       => "a non-ASCII byte became a control byte"
  "-__9.9_XXaN", "-__9.9_XaN"        => "a non-ASCII byte is missing"
  "C-__9.99_aN", "C-__9.C-__9.99_aN" => "a line never ended"
}

test "a sign has moved if either slip says so" {
  (rare, has_moved) = each(
    ("A,__+9.99_aN", true),
    ("+A,__9.99_aN", true),
    ("A,__+9,99_aN", true),
    ("a,__+9.99_aN", true),
    ("A,-__9.99_aN", false),
    ("A,+__99.9_aN", false),
    ("A,___9.99+aN", false),
  )
  :slips(_, moves_sign) = name_from("A,+__9.99_aN", rare) else panic("it should have slips")
  expect moves_sign == has_moved
}
