# Prints recipients/idna/joining.stet, from the data in Python's idna package.
import textwrap

from idna import idnadata, intranges

JOINING_TYPES = idnadata.joining_types()

HEADER = f"""\
// Which letters join their neighbors, as of Unicode {idnadata.__version__}. Stet's unicode package doesn't say.
// A range may run over marks, and over characters that no label can have.
//
// This file is generated. When `unicode.version` changes, take a release of Python's idna package
// for that version of Unicode, and run this at the top of the library's own project:
//
//     python3 scripts/joining.py > recipients/idna/joining.stet
part of idna"""


def can_be_in_a_label(code):
    classes = idnadata.codepoint_classes.values()
    return any(intranges.intranges_contain(code, ranges) for ranges in classes)


def ranges_of(types):
    ranges, is_open = [], False
    for code in filter(can_be_in_a_label, range(0x110000)):
        joining_type = chr(JOINING_TYPES.get(code, ord("U")))
        if joining_type == "T":
            continue
        if joining_type in types:
            ranges.append((ranges.pop()[0] if is_open else code, code))
        is_open = joining_type in types
    return ranges


def print_function(name, types):
    patterns = [f"{a:#x}" if a == b else f"{a:#x}..={b:#x}" for a, b in ranges_of(types)]
    print(f"\n// Joining types {' and '.join(types)}.")
    print(f"fn {name}(c: Char) -> Bool {{\n  match Int(c) {{")
    # Each gap is as wide as the " | " that takes its place.
    for line in textwrap.wrap("   ".join(patterns), 88):
        print(f"    {' | '.join(line.split())} => true")
    print("    else => false\n  }\n}")


print(HEADER)
print_function("joins_next", "LD")
print_function("joins_previous", "RD")
