// What the tests' pricing functions fail with.
pub data NoPrice {}
