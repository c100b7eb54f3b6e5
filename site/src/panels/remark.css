.commentary.refusal { padding-left: 0.6rem; border-left: 4px solid #c9302c; font-style: normal; font-weight: 700; }
