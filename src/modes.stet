// The numbers of xterm's private modes, which a program turns on by `ESC [ ? n h`.
pub const application_arrows = 1
pub const ansi = 2
pub const wide_screen = 3
pub const origin = 6
pub const wrap = 7
pub const visible_cursor = 25
pub const tektronix = 38
pub const allow_wide_screen = 40
pub const wrap_at_tab = 41
pub const reverse_wrap = 45
pub const alternate = 47
pub const allow_margins = 69
pub const extended_reverse_wrap = 1045
pub const alternate_cleared_after = 1047
pub const saved_cursor = 1048
pub const alternate_cleared_first = 1049
