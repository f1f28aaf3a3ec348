/* An address is all that a host has to go by, so none of it is cut off. Where the row is narrow,
   the buttons go underneath. */
.newcomer { flex-wrap: wrap }
.newcomer > div { flex: 1 1 11rem }
.newcomer > div, .newcomer small { white-space: normal; overflow-wrap: anywhere }
.newcomer > .row { margin-inline-start: auto }
