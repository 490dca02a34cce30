.portrait { display: block; width: 100%; height: 100%; overflow: visible }

[data-coat="cream"] { --fur: #f6ead2 }
[data-coat="fawn"] { --fur: #d9b283 }
[data-coat="ginger"] { --fur: #d9853f }
[data-coat="cocoa"] { --fur: #96694c }
[data-coat="silver"] { --fur: #c9cbd0 }
[data-coat="slate"] { --fur: #7c8494 }

.fur, .pale { stroke: #43301f; stroke-width: 1.3; stroke-linejoin: round }
.fur { fill: var(--fur) }
.pale, .bib { fill: color-mix(in srgb, var(--fur) 30%, white) }
.pink { fill: #ec9f9f }
.eye { fill: #261a10 }
.shadow { fill: #0003 }
.whiskers { fill: none; stroke: #43301f; stroke-width: 0.7; stroke-linecap: round }
.hope { fill: none; stroke: var(--book); stroke-width: 1.1; stroke-dasharray: 1 2.6; stroke-linecap: round }

.ear { transition: rotate 0.25s }
.ear path, .hope { transition: d 0.7s ease-out }
.portrait:hover .ear { rotate: 7deg }

@media (prefers-reduced-motion: reduce) {
  .ear, .ear path, .hope { transition: none }
}
