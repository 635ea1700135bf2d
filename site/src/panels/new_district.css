/* Only the form scrolls, so the warning above it is always in sight. */
.new-district { display: flex; flex-direction: column; gap: 12px; padding: 24px 0 0; }
h2 { margin: 0 24px; font: 600 1.5rem var(--font-heading); }
.alert { margin: 0 24px; padding: 10px 14px; }
form { margin: 0; padding: 8px 24px 24px; overflow-y: auto; scroll-padding-block: 8px; }
fieldset { display: grid; gap: 6px; margin: 0; padding: 0; border: 0; }

.outing {
  display: flex;
  align-items: center;
  gap: 12px;
  margin: 0;
  padding: 10px 12px;
  border: 1px solid var(--rule);
  border-radius: 10px;
  cursor: pointer;
}

.outing:has(:checked) { border-color: var(--green); background: #e3eedb; }
.outing span { display: grid; }

/* In the lowest windows, the heading gives up its room to the form. */
@media (height < 20em) {
  .new-district { gap: 4px; padding-top: 10px; }
  h2 { display: none; }
}
