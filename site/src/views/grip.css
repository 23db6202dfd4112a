.grip {
  position: absolute;
  display: grid;
  place-items: center;
  width: 1.9rem;
  height: 1.9rem;
  border: 1px solid #b7a3e8;
  border-radius: 50%;
  background: #1d1830d0;
  color: #e6dcff;
  translate: 0.7rem 0.9rem;
  cursor: grab;
  touch-action: none;
  user-select: none;

  &:hover { background: #6f5b9c }
  &:active { cursor: grabbing }
}
