// Which letters join their neighbors, as of Unicode 17.0.0. Stet's unicode package doesn't say.
// A range may run over marks, and over characters that no label can have.
//
// This file is generated. When `unicode.version` changes, take a release of Python's idna package
// for that version of Unicode, and run this at the top of the library's own project:
//
//     python3 scripts/joining.py > recipients/idna/joining.stet
part of idna

// Joining types L and D.
fn joins_next(c: Char) -> Bool {
  match Int(c) {
    0x620 | 0x626 | 0x628 | 0x62a..=0x62e | 0x633..=0x647 | 0x649..=0x64a | 0x66e..=0x66f => true
    0x679..=0x687 | 0x69a..=0x6bf | 0x6c1..=0x6c2 | 0x6cc | 0x6ce | 0x6d0..=0x6d1 => true
    0x6fa..=0x6fc | 0x6ff | 0x712..=0x714 | 0x71a..=0x71d | 0x71f..=0x727 | 0x729 | 0x72b => true
    0x72d..=0x72e | 0x74e..=0x758 | 0x75c..=0x76a | 0x76d..=0x770 | 0x772 | 0x775..=0x777 => true
    0x77a..=0x77f | 0x7ca..=0x7ea | 0x841..=0x845 | 0x848 | 0x84a..=0x853 | 0x855 | 0x860 => true
    0x862..=0x865 | 0x868 | 0x886 | 0x889..=0x88d | 0x88f..=0x8a9 | 0x8af..=0x8b0 => true
    0x8b3..=0x8b8 | 0x8ba..=0x8c8 | 0x1820..=0x1878 | 0x1887..=0x18aa | 0xa840..=0xa872 => true
    0x10ac0..=0x10ac4 | 0x10acd | 0x10ad3..=0x10adc | 0x10ade..=0x10ae0 | 0x10b80 | 0x10b82 => true
    0x10b86..=0x10b88 | 0x10b8a..=0x10b8b | 0x10b8d | 0x10b90 | 0x10d00..=0x10d21 | 0x10d23 => true
    0x10ec3..=0x10ec4 | 0x10ec6..=0x10ec7 | 0x10f30..=0x10f32 | 0x10f34..=0x10f44 => true
    0x10f70..=0x10f73 | 0x10f76..=0x10fb0 | 0x10fb2..=0x10fb3 | 0x10fb8 | 0x10fbb..=0x10fbc => true
    0x10fbe..=0x10fbf | 0x10fc1 | 0x10fc4 | 0x1e922..=0x1e943 => true
    else => false
  }
}

// Joining types R and D.
fn joins_previous(c: Char) -> Bool {
  match Int(c) {
    0x620 | 0x622..=0x64a | 0x66e..=0x673 | 0x679..=0x6d5 | 0x6ee..=0x6ef | 0x6fa..=0x6fc => true
    0x6ff..=0x77f | 0x7ca..=0x7ea | 0x840..=0x860 | 0x862..=0x865 | 0x867..=0x882 | 0x886 => true
    0x889..=0x8ac | 0x8ae..=0x8c8 | 0x1820..=0x1878 | 0x1887..=0x18aa | 0xa840..=0xa871 => true
    0x10ac0..=0x10ac5 | 0x10ac7..=0x10aca | 0x10ace..=0x10ad6 | 0x10ad8..=0x10ae1 | 0x10ae4 => true
    0x10b80..=0x10b91 | 0x10d01..=0x10d23 | 0x10ec2..=0x10ec4 | 0x10ec6..=0x10ec7 => true
    0x10f30..=0x10f44 | 0x10f70..=0x10fb0 | 0x10fb2..=0x10fb6 | 0x10fb8..=0x10fbf => true
    0x10fc1..=0x10fc4 | 0x1e922..=0x1e943 => true
    else => false
  }
}
