Buttons
button         | surface    | window     | fade(ink, 10%) | fade(ink, 16%) | fade(ink, 22%) | fade(accent, 30%) | fade(rest, 40%)
button-text    | text       | button     | ink | | | | fade(rest, 40%)
primary        | surface    | window     | accent | lighten(rest, 4%) | darken(rest, 6%) | | fade(rest, 55%)
primary-text   | text       | primary    | on-accent | | | | fade(rest, 85%)
delete         | surface    | window     | danger | darken(rest, 4%) | darken(rest, 9%) | | fade(rest, 55%)
delete-text    | text       | delete     | on-accent | | | | fade(rest, 85%)

Lists
row            | surface    | window     | transparent | fade(ink, 5%) | fade(ink, 6%) | accent
row-text       | text       | row        | ink | | | on-accent | fade(rest, 40%)
row-detail     | text       | row        | muted | | | fade(on-accent, 80%) | fade(rest, 60%)

Controls
field          | surface    | window     | fade(base, 80%) | fade(ink, 5%) | | fade(accent, 14%) | fade(ink, 10%)
field-edge     | graphic    | window     | muted | mix(rest, ink, 40%) | | mix(accent, ink, 25%) | fade(rest, 55%)
field-text     | text       | field      | ink | | | | fade(rest, 40%)
placeholder    | text       | field      | mix(muted, ink, 10%) | | | | fade(rest, 60%)
switch         | surface    | window     | fade(ink, 20%) | fade(ink, 27%) | fade(ink, 33%) | success | fade(rest, 45%)
switch-knob    | graphic    | switch     | ink | | | on-accent | fade(rest, 40%)

Sidebar
sidebar        | surface    | desktop    | fade(base, 70%)
nav            | surface    | sidebar    | transparent | fade(ink, 7%) | fade(ink, 14%) | fade(accent, 35%)
nav-text       | text       | nav        | mix(ink, muted, 40%) | ink | ink | ink | fade(rest, 45%)
nav-icon       | graphic    | nav        | muted | | | mix(accent, ink, 55%) | fade(rest, 65%)
badge          | surface    | nav        | fade(warning, 20%)
badge-text     | text       | badge      | mix(warning, ink, 45%)

Menus
menu           | surface    | window     | fade(lighten(base, 7%), 94%)
menu-item      | surface    | menu       | transparent | accent | darken(hover, 6%) | fade(accent, 22%)
menu-text      | text       | menu-item  | ink | on-accent | on-accent | | fade(rest, 40%)

Window
desktop        | surface    |            | wallpaper
window         | surface    | desktop    | fade(base, 92%)
titlebar       | surface    | window     | fade(ink, 7%)
title          | large_text | titlebar   | ink | | | | fade(rest, 45%)
close          | surface    | titlebar   | fade(ink, 12%) | danger | darken(hover, 8%)
close-icon     | graphic    | close      | ink | on-accent | on-accent
body-text      | text       | window     | ink | | | | fade(rest, 40%)
caption        | text       | window     | muted
link           | text       | window     | mix(accent, ink, 40%) | mix(rest, ink, 35%) | mix(rest, ink, 70%) | | fade(rest, 55%)
