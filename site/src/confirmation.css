/* A heading with long names in it scrolls, so that it leaves room for the warning. */
.question { max-height: 20dvh; overflow-y: auto; overflow-wrap: anywhere; scroll-margin-top: 100dvh }
