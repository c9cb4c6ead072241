.tile { position: relative; isolation: isolate }

.picture, .stacked::before, .stacked::after {
  border-radius: 3px;
  background: var(--photo-paper);
  box-shadow: var(--photo-shadow);
}

.picture { display: block; width: 100%; padding: 3px; transition: scale .15s }
.picture:hover { scale: 1.04 }
.stacked::before, .stacked::after { content: ""; position: absolute; inset: 0; z-index: -1; rotate: 4deg }
.stacked::after { rotate: -3deg }
.scanned .picture { padding: 7px; background: #f6ecd6; rotate: -1.2deg }
.scanned:nth-child(even) .picture { rotate: 1deg }

.tag {
  position: absolute;
  top: .45rem;
  left: .45rem;
  display: flex;
  align-items: center;
  gap: .25rem;
  padding: .05rem .45rem;
  border-radius: 1rem;
  background: #2b211acc;
  color: #fff;
  font-size: .72rem;
  pointer-events: none;
}

.heart {
  position: absolute;
  top: .4rem;
  right: .4rem;
  display: flex;
  align-items: center;
  justify-content: center;
  gap: .2rem;
  min-width: 1.8rem;
  height: 1.8rem;
  padding-inline: .4rem;
  border-radius: .9rem;
  background: #ffffffe6;
  color: #4a3d33;
}

.count { font-size: .78rem; font-weight: 600 }

@media (hover: hover) {
  .tile:not(:hover, :focus-within) .heart[aria-pressed=false] { opacity: 0 }
}
