.tag {
  padding: 0 0.5em;
  border-radius: 1em;
  background: #1c1310d9;
  color: var(--cream);
  font-size: 0.75rem;
  font-weight: 600;
  line-height: 1.45;
  white-space: nowrap;
}

.tone-good { background: var(--good); color: #1d3010; }
.tone-golden { background: #ffd466; color: #3d2204; }
.tone-dark { background: #6b3a14; color: #ffe7bd; box-shadow: inset 0 0 0 1px #e2a458; }
.tone-bad { background: #8f1d1d; color: #fff0ec; }
