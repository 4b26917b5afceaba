svg { display: block; width: 100%; height: auto; max-height: 34rem }
.above-buttons { padding-bottom: 2.5rem }
text { text-anchor: middle; fill: var(--foreground) }

.middle { fill: var(--muted) }
.count { font: 600 46px var(--font-heading) }
.caption { font-size: 14px; fill: var(--muted-foreground) }

.warm { color: var(--success-mark) }
.cooling { color: var(--warning-mark) }
.cold { color: var(--destructive) }
.shaft { fill: none; stroke: currentColor; stroke-width: 3; stroke-linecap: round }
.head { fill: currentColor }
.next .shaft { stroke-dasharray: 0.5 7; stroke-width: 4 }

.seat circle { fill: var(--selected); stroke: var(--primary); stroke-width: 1.5 }
.seat text { dominant-baseline: central }
.initial { font: 600 19px var(--font-heading); fill: var(--primary-text) }
.me circle { fill: var(--primary) }
.me .initial { fill: var(--primary-foreground) }
.name { overflow: hidden; font-size: 14px; line-height: 24px; text-align: center; text-overflow: ellipsis; white-space: nowrap }
.me .name { font-weight: 700 }
.away circle { fill: var(--muted); stroke: var(--muted-foreground); stroke-dasharray: 3 3 }
.away .name { color: var(--muted-foreground) }
.away .initial { font-size: 15px; fill: var(--muted-foreground) }
.left { text-align: right }
.right { text-align: left }

@media (max-width: 40rem) {
  .name { font-size: 17px }
}
