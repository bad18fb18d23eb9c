─..ll ━..hh │ll.. ┃hh.. ┄..ll ┅..hh ┆ll.. ┇hh.. ┈..ll ┉..hh ┊ll.. ┋hh..
┌.l.l ┍.l.h ┎.h.l ┏.h.h ┐.ll. ┑.lh. ┒.hl. ┓.hh.
└l..l ┕l..h ┖h..l ┗h..h ┘l.l. ┙l.h. ┚h.l. ┛h.h.
├ll.l ┝ll.h ┞hl.l ┟lh.l ┠hh.l ┡hl.h ┢lh.h ┣hh.h
┤lll. ┥llh. ┦hll. ┧lhl. ┨hhl. ┩hlh. ┪lhh. ┫hhh.
┬.lll ┭.lhl ┮.llh ┯.lhh ┰.hll ┱.hhl ┲.hlh ┳.hhh
┴l.ll ┵l.hl ┶l.lh ┷l.hh ┸h.ll ┹h.hl ┺h.lh ┻h.hh
┼llll ┽llhl ┾lllh ┿llhh ╀hlll ╁lhll ╂hhll ╃hlhl
╄hllh ╅lhhl ╆lhlh ╇hlhh ╈lhhh ╉hhhl ╊hhlh ╋hhhh
╌..ll ╍..hh ╎ll.. ╏hh.. ═..dd ║dd..
╒.l.d ╓.d.l ╔.d.d ╕.ld. ╖.dl. ╗.dd. ╘l..d ╙d..l ╚d..d ╛l.d. ╜d.l. ╝d.d.
╞ll.d ╟dd.l ╠dd.d ╡lld. ╢ddl. ╣ddd. ╤.ldd ╥.dll ╦.ddd ╧l.dd ╨d.ll ╩d.dd
╪lldd ╫ddll ╬dddd ╭.l.l ╮.ll. ╯l.l. ╰l..l
╴..l. ╵l... ╶...l ╷.l.. ╸..h. ╹h... ╺...h ╻.h.. ╼..lh ╽lh.. ╾..hl ╿hl..
