@property --sky-high { syntax: "<color>"; inherits: true; initial-value: #8fd0ea }
@property --sky-low { syntax: "<color>"; inherits: true; initial-value: #fdf0cf }

.sky {
  position: absolute;
  width: 100%;
  height: 11rem;
  background: linear-gradient(var(--sky-high), var(--sky-low) 70%);
  transition: --sky-high 2s, --sky-low 2s;
}

.sun { fill: #ffdd6b; stroke: #fff3b866; stroke-width: 16; paint-order: stroke; transition: translate 1s }
.star, .moon { fill: #fdf6d8 }
