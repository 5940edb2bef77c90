expect Name.of("شیرزنان تهران") is not none
expect Name.of("ستاره\u{200c}ها") is not none
expect Name.of(each("", "  ", "two\nlines", "a".repeat(61))) is none
