.post-bar { display: flex; align-items: center; gap: 8px 16px; min-height: 64px; }
.prompt { flex: 1; margin: 0; font: 1.02rem/1.3 var(--font-heading); }
.prompt.hint { padding-left: 10px; border-left: 3px solid var(--blue); color: var(--dark-blue); }

.notice {
  display: flex;
  align-items: center;
  padding: 4px 4px 4px 12px;
  border: 1px solid var(--red);
  border-radius: 10px;
  background: #fbe3dc;
}

.notice p { flex: 1; margin: 0; font-weight: 600; }
.tools { display: flex; gap: 6px; }

.tools button {
  flex-direction: column;
  gap: 2px;
  min-width: 62px;
  height: max(56px, 3.5rem);
  padding: 0 10px;
  border: 1px solid var(--rule);
  background: var(--paper);
}

.tools button:hover { border-color: var(--green); }
.tools button[aria-pressed="true"] { border-color: var(--dark-blue); background: #d6eafa; color: var(--dark-blue); }

@media (width < 560px) {
  .post-bar { flex-wrap: wrap; }
  .prompt { flex-basis: 100%; min-height: 3.9em; font-size: 0.95rem; }
  .tools { flex: 1; }
  .tools button { flex: auto; height: max(50px, 3.125rem); }
}

/* An expedition's prompt has a fourth line, which would push the tools off the smallest phone. */
@media (width < 560px) and (height < 500px) {
  .post-bar { row-gap: 2px; }
  .prompt { line-height: 1.15; }
}

@container large-text (width > 0) {
  .post-bar, .tools { flex-wrap: wrap; }
  .prompt { flex-basis: 20em; }
  .tools button { flex: auto; padding-inline: 6px; }
}

/* The bar stands beside the picture, with room at its top for the picture's controls. */
@container sideways (width > 0) {
  .post-bar { flex-flow: column-reverse; align-items: stretch; justify-content: start; padding-top: 52px; }
  .prompt { flex: none; font-size: 0.9rem; }
  .tools button { flex: auto; min-width: 0; height: max(50px, 3.125rem); padding: 0 6px; }
}
