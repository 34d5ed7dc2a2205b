/* The field grows to show even the longest link. */
.whole-link { width: 100%; max-height: none; word-break: break-all; resize: none; }
