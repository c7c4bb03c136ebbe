test "a path has just one spelling" {
  expect is_valid(each("/", "/a", "/usr/lib/libssl.so.3", "/.profile", "/a b/...", "/é/ü"))
  expect not is_valid(each("", "a", "/a/", "//", "/a//b", "/./a", "/a/..", "/a\0b"))
}

test "a path's length and depth are limited" {
  expect is_valid("/" + "a".repeat(1023)) and not is_valid("/" + "a".repeat(1024))
  expect is_valid("/a".repeat(64)) and not is_valid("/a".repeat(65))
}

expect directories_of("/").is_empty()
expect directories_of("/a") == ["/"]
expect directories_of("/é/lib/x") == ["/", "/é", "/é/lib"]

test moved {
  "/a/b", "/a/b", "/c"   => "/c"
  "/a/b/c", "/a", "/x/y" => "/x/y/b/c"
  "/a/b", "/a", "/"      => "/b"
  "/a/b", "/", "/x"      => "/x/a/b"
  "/a/b", "/", "/"       => "/a/b"
}
