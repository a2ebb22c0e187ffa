expect is_package(each("a", "0ad", "g++", "libgtk2.0-0", "python3:any", "gcc:amd64", "Upper"))
expect not is_package(each("", "-a", "a_b", "é", "a:", ":any", "a:b:c", "#a", "@"))

expect is_version(each("1", "1.0-1", "2:1.0~rc1+dfsg-1~bpo12+1", "1-2-3", "1:2:3", "13~"))
expect not is_version(each("", "v1", "1-", "-1", ":1", "1:", "a:1", "1.0:2", "1_0", "1:2-3:4"))

expect is_architecture(each("amd64", "!hurd-i386", "linux-any"))
expect not is_architecture(each("!", "!!amd64", "a.b", "-any"))

expect is_profile(each("nocheck", "!stage1", "pkg.gtk+3.0.no_doc"))
expect not is_profile(each("!", "!!nocheck", "a:b"))

test "a substitution variable can be all of a word, or a part" {
  expect is_package(each(`${misc:Depends}`, `libfoo${abi}-dev:any`, `${a}${b}`))
  expect is_version(each(`${binary:Version}`, `${source:Upstream-Version}.1~`, `1:${v}-1`))
  expect is_architecture(`${arches}`)
}

test "a malformed variable is refused" {
  word = each(`${}`, `${misc:Depends`, `$misc`, `{misc}`, `${a_b}`, `${-a}`, `${a}}`, `${a${b}}`)
  expect not is_package(word) and not is_version(word)
}

test "each kind of word may hold just its own punctuation" {
  for code in 0..128 {
    c = Char(u8(code))
    is_plain = c is 'a'..='z' | 'A'..='Z' | '0'..='9'
    expect is_package("{c}") == is_plain
    expect is_package("a{c}b") == (is_plain or c is '+' | '-' | '.' | ':')
    expect is_package("a:b{c}") == (is_plain or c == '-')
    expect is_version("{c}") == (c is '0'..='9')
    expect is_version("1{c}2") == (is_plain or c is '+' | '-' | '.' | '~' | ':')
    expect is_version("1:2-3{c}") == (is_plain or c is '+' | '.' | '~')
    expect is_architecture("a{c}") == (is_plain or c == '-')
    expect is_profile("a{c}") == (is_plain or c is '+' | '-' | '.' | '_')
    expect is_package("$\{a{c}b}") == (is_plain or c is '-' | ':')
  }
}
