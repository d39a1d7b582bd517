.pads {
  position: absolute; inset: auto 0 0;
  display: flex; justify-content: space-between; align-items: end;
  touch-action: none; user-select: none; -webkit-user-select: none;
}
.unseen { visibility: hidden; }

/* The padding is part of the pad, so a thumb that lands a little off still counts. */
.steer, .jump, .jar-pad { display: flex; gap: 0.5rem; padding: 2.5rem 1rem clamp(0.5rem, 10vh - 2rem, 4rem); }
.right-thumb { display: flex; }
.jar-pad { padding-right: 0; }

/* An upright phone has no room for four in a row, so the jar goes above jump. */
@media (orientation: portrait) {
  .right-thumb { flex-direction: column; }
  .jar-pad { padding: 1rem 1rem 0; }
}

span {
  display: grid; place-items: center;
  width: 4.75rem; height: 4.75rem;
  border: 2px solid rgb(255 255 255 / 0.3); border-radius: 50%;
  background: rgb(255 255 255 / 0.08);
  font-size: 1.8rem;
  pointer-events: none;
}
span.held { background: rgb(255 217 140 / 0.45); }
