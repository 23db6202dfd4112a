.options {
  display: flex;
  flex-wrap: wrap;
  align-items: center;
  gap: 0.4rem 0.5rem;

  label { font-size: 0.87rem; font-weight: 400 }
}
