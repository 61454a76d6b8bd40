.who { display: grid; }
.who strong { font: 1.1rem/1.2 var(--font-heading); color: var(--owner); }
.who small, .plans { white-space: normal; }
.fortune { font-weight: 600; }
