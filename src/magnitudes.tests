import ./helpers { layout_of }

fn is_safe(source: Str) -> Bool { cannot_overflow(layout_of(source), 1 << 32) }

test is_safe {
  `u64le n; u32le k; at n * k + here`                    => true
  `u64le n; at n * n`                                    => false
  `u64le n; let a = n; let b = a; bytes x b * a`         => false
  `u64le n; if n % 256 * n > 0 {; u8 z; }`               => true
  `let sum = 0; repeat {; u64le n; set sum = sum + n; }` => true
  `let sum = 0; repeat {; u64le n; set sum = sum + n; }; check sum * here > 0` => false
  `let last = 0; repeat {; u32le t; check t >= last; set last = t; }` => true
  `let x = 1; repeat {; u8 n; set x = x + x; }`          => false
  `let x = 1; let y = 1; repeat {; u8 n; set x = y + 1; set y = x; }` => false
}
