# The bytecode
`plan.bytecode()` and `as_written(nest)` return these bytes, and `listing(code)` shows them as text. The machine has one *accumulator*, which is a float that each instruction in the loops' body combines with one operand.

Bytecode begins with `LOOP` and the byte 1, and has these instructions in this order. Numbers are LEB128, and a name is its length and its UTF-8.

| Opcode | Operands | Meaning |
|-|-|-|
| 1 | name, rank, extents | Declares the next grid. |
| 2 | name, trips | Declares the next counter, whose range is `0..trips`. A loop's `from` is folded into the addresses. |
| 3 | counter, step | Cuts the counter's range into pieces of `step`, the last of which may be short, and runs all that follows once for each, with that piece as the range. A counter's last loop has a step of 1. |
| 0x10, 0x11 | operand | `load` sets the accumulator, and `store` writes it. |
| 0x12 to 0x17 | operand | `add`, `subtract`, `multiply`, `divide`, `min` and `max`, with the accumulator on the left. |
| 0x18 to 0x1a | operand | `load_negated`, `load_abs` and `load_sqrt`. |
| 0 | | Ends all the loops. |

An operand is the byte 0 and a cell (a grid, a signed start, and a signed factor for each counter), 1 and a constant (a little-endian float), 2 and a register's number, 3 and the name of a temporary, which is a register too, or 4 (highest) or 5 (lowest) and a peak (a grid, and a position among its cells). With 6 (highest) or 7 (lowest), the peak is followed by its place (a grid that has a cell for each counter, and each counter's signed `from`). The accumulator is 0 at the start of each iteration, and the registers at the start of a run.

Whenever an operation gives a NaN, it's the one whose bits are `0x7ff8000000000000`. That includes `load_negated` and `load_abs`. A plain copy, by `load` and `store`, keeps a cell's bits, even through a register.

A peak can only be stored to, which gathers the accumulator aside. After the last iteration, each different peak reads and then writes its cell, in the order that the body first names them. Then, in the same order, each that beat its cell fills its place, if it has one. Of the iterations that tie, it takes the one with the lowest counts, compared in the order that the counters were declared.
