<svg xmlns="http://www.w3.org/2000/svg" viewBox="0 0 32 32">
  <path d="M16 1 31 13v18H1V13z" fill="#2f6b4a"/>
  <path d="m16 10 2.6 5.8 6.4.7-4.8 4.3 1.4 6.2-5.6-3.2-5.6 3.2 1.4-6.2L7 16.5l6.4-.7z" fill="#f2b632"/>
</svg>
