h2 { margin: 0; font: 600 1.5rem var(--font-heading); }
fieldset { display: grid; gap: 6px; margin: 0; padding: 0; border: 0; }

.outing {
  display: flex;
  align-items: center;
  gap: 12px;
  margin: 0;
  padding: 10px 12px;
  border: 1px solid var(--rule);
  border-radius: 10px;
  cursor: pointer;
}

.outing:has(:checked) { border-color: var(--green); background: #e3eedb; }
.outing span { display: grid; }
