<svg xmlns="http://www.w3.org/2000/svg" viewBox="0 0 768 52" preserveAspectRatio="none">
  <path fill="#9cc9e8" d="M0 0h768v38l-52-22-44 16-62-26-58 28-48-14-56 18-70-30-54 24-46-16-60 20-66-28-62 26-42-12L0 38z"/>
  <path fill="#f4faff" d="M0 38l48-16 42 12 62-26 66 28 60-20 46 16 54-24 70 30 56-18 48 14 58-28 62 26 44-16 52 22v5l-36-10-14-6-12 7-34 4-40-9-12-7-10 8-14-5-44 15-36-5-14-5-14 7-40 6-44-12-14-7-12 9-14-7-40 12-34-6-12-5-16 8-44 6-40-11-14-6-12 8-16-6-46 14-32-4-12-5-12 7L0 43z"/>
</svg>
